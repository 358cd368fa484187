import ./aircraft { Aircraft }
import ./sample

// The sample, as the page wrote it before a day had a version.
pub const first_format: Str = embed "sheet_v1.json"

pub fn jackalope() -> Aircraft {
  Aircraft.from_papers(sample.jackalope) else panic("the sample is complete")
}
