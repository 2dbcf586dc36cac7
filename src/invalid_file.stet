// Why one of the chemist's own files, of limits or of labels, can't be used.

pub data InvalidFile { message: Text }

pub fn InvalidFile.at_line(line: Int, complaint: Str) -> InvalidFile {
  InvalidFile { message: "line {line}: {complaint}" }
}
