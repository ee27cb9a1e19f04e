// Mailboxes for the tests of the commands.

// A message in an mbox. `day` has one digit.
pub fn posted(name: Str, weekday: Str, day: Int, month: Str, subject: Str, body: Str) -> Text {
  address = "{name.lower_ascii()}@club.example"
  "From {address} {weekday} {month}  {day} 09:00:00 1997\nFrom: {name} <{address}>\n"
    + "Date: {weekday}, {day} {month} 1997 09:00:00 +0000\nSubject: {subject}\n\n{body}\n\n"
}

const jams = "The line printer in the basement jams on every second page."
const odd_ones = "Then we print only the odd ones."

// A list's mail, month by month.
pub const march = posted("Ann", "Tue", 4, "Mar", "Printing", jams)
  + posted("Bob", "Wed", 5, "Mar", "Re: Printing", "> {jams}\n\n{odd_ones}")

const thesis = "> > {jams}\n>\n> {odd_ones}\n\nMy thesis has even ones too."

pub const april = posted("Cy", "Tue", 1, "Apr", "Re: Printing", thesis)
  + posted("Di", "Wed", 2, "Apr", "Wanted", "One line printer, any age.")

pub const may = posted("Ed", "Thu", 1, "May", "Free", "Take our Line\nPrinter away, please.")
pub const late = posted("Flo", "Fri", 2, "May", "Thanks", "We collected it today.")

pub const bad_news = "Bad news: the tape drive eats every third backup."
const accents = "é".repeat(50)

// Its length covers the separator in its body.
pub const reel = "From di@club.example Fri Mar  7 09:00:00 1997\nFrom: Di <di@club.example>\n"
  + "Date: Fri, 7 Mar 1997 09:00:00 +0000\nSubject: Found\nContent-Length: 97\n\n"
  + "This was on the reel:\n\nFrom root@old.example Mon Jan  2 03:04:05 1989\nFrom: Root\n\n"
  + "Please rewind.\n\n"

// A thread whose lines and headers are awkward to cut or to show.
pub const odd_list = posted("Ann", "Tue", 4, "Mar", "Backups", bad_news)
  + posted("Bob", "Wed", 5, "Mar", "Re: Backups", "> {bad_news}\nWhich third?\n----")
  + posted("Cy", "Thu", 6, "Mar", "Re: Backups", "> > {bad_news}\nMine.")
  + reel
  + posted("Ed", "Sat", 8, "Mar", "x{accents}", "\u{7}a\tkey\u{1b}[2J  \n{accents} key {accents}")
