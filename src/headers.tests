fn shown(message: Str) -> Text {
  Summary { date, author, subject } = summarize(message)
  "{date.utf8_lossy()}|{author.utf8_lossy()}|{subject.utf8_lossy()}"
}

test "the usual forms are shortened" {
  expect shown(
    "From x\nFrom: \"Ann Lee\" <a@b>\nDate: Tue, 4 Mar 1997 09:00 +0000\nSubject: Hi\n\n"
  ) == "4 Mar 1997|Ann Lee|Hi"
  expect shown("DATE: 04 Mar 97 09:00\r\nfrom:Ann <a@b>\r\nSubject: a\r\n\tb\r\nTo: c\r\n\r\n")
    == "04 Mar 97|Ann|a b"
}

test "other forms are left whole" {
  expect shown("Date: Tue Mar  4 09:00:00 1997\nFrom: <a@b>") == "Tue Mar 4 09:00:00 1997|<a@b>|"
  expect shown("From: a@b (Ann)\n") == "|a@b (Ann)|"
}

test "the body isn't taken for the header" {
  expect shown("To: c\n\nFrom: Ann\n") == "||"
  expect shown("") == "||"
  expect has_header_end("To: c\r\n\r\n") and has_header_end("To: c\n\n")
  expect not has_header_end("To: c\n")
}
