import ./analyte_rows { plain_header }
import ./helpers { vocabulary_of }
import ./labels { own_labels }

fn joined(text: Str, deletes_space: Bool) -> Text {
  unwrap(text, deletes_space, line => line.starts_with("!"))
}

test joined {
  "", false                     => ""
  "a \r\nb \r\nc\r\nd ", false  => "a b c\nd "
  "a \nb  \nc", true            => "ab c"
  "a\t\nb", false               => "a\t\nb"
  "a \n\nb", false              => "a \nb"
  "a \n >b \n  c", false        => "a >b  c"
  " \nb", false                 => " \nb"
  "> a \n>b\n> \n> c", false    => "> a b\n> \n> c"
  "a \n> b \n>> c \n> d", false => "a \n> b \n>> c \n> d"
  "a \n-- \nb", true            => "a \n-- \nb"
  "> a \n> -- \n> b", false     => "> a \n> -- \n> b"
  "a \n -- \nb", false          => "a -- b"
  "> a \n> !b \n> c", true      => "> a \n> !bc"
}

test "a line with an added label and its value stands alone in flowed mail" {
  names = own_labels[each(0..own_labels.size)]
  expect stands_alone("{names[each(0..3)]}: 3", is_csv: false, vocabulary_of(names))
}

test "the header starts a new line in a flowed CSV file" {
  line = each(plain_header, "Test;Sample;Value")
  expect stands_alone(line, is_csv: true, Vocabulary.new())
  expect not stands_alone("ref,{line}", is_csv: true, Vocabulary.new())
}
