// A rug, as it's saved.

pub type Title = Text
  where not it.is_blank() and it.char_count() <= 80, "Name the rug in up to 80 characters."

pub data Rug { title: Title, designer_id: Text }
