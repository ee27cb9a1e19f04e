import extra/mbox
import ./mail { Mail }

table Line  | text: Str {
  separator | "From ann@club Tue Mar  4 09:00:00 1997\n"
  date      | "Date: 4 Mar 1997\n"
  author    | "From: Ann\n"
  subject   | "Subject: Backups\r\n"
  folded    | " again\n"
  empty     | "\n"
  dos_empty | "\r\n"
  blank     | " \t\n"
}

fn label_of(message: [u8]) -> Text {
  var out = Buffer.new()
  _ = write(edit out, message)
  out.contents().utf8_lossy()
}

fn plain_label_of(message: [u8]) -> Text {
  summary = headers.summarize(message)
  fields = [summary.date, summary.author, summary.subject].filter(field => not field.is_empty())
  fields.map(field => " · {field.utf8_lossy()}").join("")
}

test "each message is labeled from the header that an mbox reader finds" (lines: List<Line>) {
  lead = each("", "\n", "\r\n\n", " \n\n") + each("", Line.separator.text)
  file = lead + lines.first_items(12).map(line => line.text).join("")
  messages = mbox.parse(file).map(message => message.bytes) catch _ { [copy file.bytes] }
  mail = Mail.of_files(copy file.bytes, [file.size])
  for i, message in messages {
    expect label_of(mail.text[mail.bounds[i]..mail.bounds[i + 1]]) == plain_label_of(message)
  }
}
