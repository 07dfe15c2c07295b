// The user's command line, which has a marker where the file name goes.

pub type Marker = Text where not it.is_empty(), "can't be empty"

pub data Template { program: Text, arguments: List<Text>, marker: Marker }

pub fn Template.has_marker(self) -> Bool { @arguments.any(word => word.contains(@marker)) }

// The marker may be part of a word, as in `--input={}` or `NETCDF:{}:elevation`.
pub fn Template.arguments_for(self, file: Str) -> List<Text> {
  @arguments.map(word => word.replace(@marker, file))
}
