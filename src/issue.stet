// An issue of the magazine.
import unicode

pub type Title = Text
  where it.size <= 200 and not unicode.trim(it).is_empty(),
    "must have 1 to 200 bytes, and not be blank"

pub data Issue { title: Title, planned_at: Moment }
