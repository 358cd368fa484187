// Everything that the pilot has entered: one aircraft, and one day of flying it.
import ./day { Day }
import ./papers { CompartmentId, Papers }

pub data Sheet { papers: Papers, day: Day }

pub fn Sheet.remove_compartment(edit self, id: CompartmentId) {
  for edit load in @day.loads {
    if load.compartment == id { load.compartment = none }
  }

  @papers.compartments.retain(compartment => compartment.id != id)
}
