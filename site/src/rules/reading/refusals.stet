// How the reader says that it can't take a sheet.

// `message` says what's wrong, in words for the person who made the sheet.
pub data Unreadable { message: Text }
