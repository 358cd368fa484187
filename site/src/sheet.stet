// Everything that the pilot has entered: one aircraft, and one day of flying it.
import ./day { Day }
import ./papers { Papers }

pub data Sheet { papers: Papers, day: Day }
