import ./aircraft { Aircraft }
import ./sample

pub fn jackalope() -> Aircraft {
  Aircraft.from_papers(sample.jackalope) else panic("the sample is complete")
}
