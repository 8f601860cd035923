// What the characters of a text mean, whichever editor wrote it.

// A line may end with LF, CR LF or CR. This makes them all LF.
pub fn with_line_feeds(text: Str) -> Text { text.replace("\r\n", "\n").replace("\r", "\n") }
