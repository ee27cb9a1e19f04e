// Why an archive of any format is refused.
pub table Unreadable | message: Str {
  not_archive        | "this isn't an archive made by this version of quotes"
  damaged            | "the archive is damaged"
}
