import extra/mbox
import ./mail { Mail }

table Line  | text: Str {
  separator | "From ann@club Tue Mar  4 09:00:00 1997\n"
  date      | "Date: 4 Mar 1997\n"
  author    | "From: Ann\n"
  subject   | "Subject: Backups\r\n"
  folded    | " again\n"
  empty     | "\n"
  dos_empty | "\r\n"
  blank     | " \t\n"
  mark      | "\u{feff}"
}

fn label_of(message: [u8]) -> Text {
  var out = Buffer.new()
  _ = write(edit out, message)
  out.contents().utf8_lossy()
}

fn model_label_of(message: [u8]) -> Text {
  summary = headers.summarize(message)
  fields = [summary.date, summary.author, summary.subject].filter(field => not field.is_empty())
  fields.map(field => " · {field.utf8_lossy()}").join("")
}

// The label of each message that an mbox reader finds, once a mark at the very start is set aside.
fn model_labels_of(file: Str) -> List<Text> {
  rest = file.trim_prefix(Line.mark.text)
  messages = mbox.parse(rest).map(message => message.bytes) catch _ { [copy rest.bytes] }
  messages.map(message => model_label_of(message))
}

fn labels_of(files: [Text]) -> List<Text> {
  ends = List.filled_by(files.size, i => Size(files[..=i].sum(file => Int(file.size))))
  mail = Mail.of_files(files.join("").into_bytes(), ends)
  List.filled_by(mail.message_count(), i => label_of(mail.text[mail.bounds[i]..mail.bounds[i + 1]]))
}

test "each message is labeled from the header that an mbox reader finds" (lines: List<Line>) {
  lead = Line.mark.text.repeat(each(0, 1, 2))
    + each("", "\n", "\r\n\n", " \n\n")
    + each("", Line.separator.text)
  file = lead + lines.first_items(12).map(line => line.text).join("")
  expected = model_labels_of(file)
  expect labels_of([file]).first_items(expected.size) == expected

  // It makes no difference that an input isn't the first.
  expect labels_of([file, file]) == labels_of([file]).repeat(2)
}
