// What a cook writes. A form shows the message that follows each `where`.

pub type Comment = Text where it.char_count() <= 2_000, "Keep your comment to 2,000 characters."
