// Recognizes a complaint about seeking in the command's standard error.

// These are whole phrases, since the word "seek" alone also appears in progress messages.
const phrases: List<Text> = [
  "illegal seek",  // glibc's text for ESPIPE
  "invalid seek",  // musl's
  "espipe:",       // Node's. Without the colon, it would match a name such as tilespipeline.
  "not seekable",
  "non-seekable",
  "nonseekable",
  "unseekable",
  "cannot seek",
  "can't seek",
  "could not seek",
  "couldn't seek",
  "unable to seek",
  "failed to seek",
  "seek failed",
  "seek error",
  "error seeking",
  "not support seek",
]

const longest_phrase = phrases.map(phrase => phrase.size).max() else 0

// `tail` is the end of what has been seen, since a phrase can be split between two chunks.
pub type Listener { tail: List<u8> = [] }

pub fn Listener.new() -> Listener { Listener {} }

// Returns whether there's a complaint in `chunk`, or one that ends in it.
pub fn Listener.hears_complaint(edit self, chunk: [u8]) -> Bool {
  claim result == phrases.any(phrase => concat([old @tail, chunk.lower_ascii()]).contains(phrase))

  text = concat([@tail, chunk.lower_ascii()])
  @tail = copy text.last_items(longest_phrase)
  phrases.any(phrase => text.contains(phrase))
}
