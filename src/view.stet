// Turns the state of the play into lines of text.
import ./props { Face }

pub fn circle() -> List<Text> {
  Face.all.map(face => {
    prey = face.prey().map(other => other.name).join(", ")
    "{face.name.pad_end(6)} beats {prey}"
  })
}
