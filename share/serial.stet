// What an editor says about a serial. Every reader sees all of it, and a form shows the message
// that follows each `where`.

pub type Title = Text
  where not it.is_blank() and it.char_count() <= 80, "Enter a title of up to 80 characters."

pub type Author = Text
  where not it.is_blank() and it.char_count() <= 60, "Enter a name of up to 60 characters."

pub type Blurb = Text where it.char_count() <= 600, "Keep the blurb to 600 characters."
pub type WaitHours = Int where 1 <= it <= 720, "Choose from 1 to 720 hours."
pub type NewDays = Int where 0 <= it <= 365, "Choose from 0 to 365 days."

pub const max_sample = 10

pub type SampleSize = Int where 0 <= it <= max_sample, "Choose from 0 to 10 episodes."

pub table Genre   | label: Str {
  adventure       | "Adventure"
  fantasy         | "Fantasy"
  historical      | "Historical"
  horror          | "Horror"
  literary        | "Literary"
  mystery         | "Mystery"
  romance         | "Romance"
  science_fiction | "Science fiction"
}

pub table CoverColor | label: Str | hex: Literal {
  wine               | "Wine"     | "#7c2438"
  rust               | "Rust"     | "#96431c"
  moss               | "Moss"     | "#3b5a32"
  sea                | "Sea"      | "#14595f"
  midnight           | "Midnight" | "#22315f"
  plum               | "Plum"     | "#532c6b"
}

pub data SerialDetails {
  title: Title,
  author: Author,
  blurb: Blurb,
  genre: Genre = :adventure,
  color: CoverColor = :wine,
  wait_hours: WaitHours = 24,  // from one free pass to the next
  new_days: NewDays = 7,       // from when an episode is posted until it accepts a free pass
  sample: SampleSize = 0,      // how many of its first episodes need no pass
}
