fn is_complaint(chunks: List<Str>) -> Bool {
  var listener = Listener.new()
  for chunk in chunks {
    if listener.hears_complaint(chunk) { return true }
  }

  false
}

const complaints: List<Text> = [
  "OSError: [Errno 29] Illegal seek\n",
  "io.UnsupportedOperation: File or stream is not seekable.\n",
  "Error: ESPIPE: invalid seek, read\n",
  "TIFFFetchDirectory: Seek error accessing TIFF directory\n",
  "dd: input: cannot seek",
  "this stream does not support seeking",
]

test "a complaint is heard wherever it's split" {
  message = each(complaints)
  at = each(0..message.size)
  expect is_complaint([message[..at], "", message[at..]])
}

test "each phrase is heard a byte at a time, after any noise" (noise: Text) {
  phrase = each(phrases)
  var chunks: List<Str> = [noise]
  for at in 0..phrase.size { chunks.push(phrase[at..at + 1]) }
  expect is_complaint(chunks)
}

expect not is_complaint([])
expect not is_complaint(["Seeking the highest peak: 40%\n", "seek table built\n"])
expect not is_complaint(["reading /data/tilespipeline/input\n"])
expect not is_complaint(["illegal", " value; ", "seek"])
