// Puts the resolver's answers into words.
import ./problems { Place, Problem }
import ./resolver { Gap }

// `user` is what needs the record, such as the function that's called.
pub fn rejection(place: Place, user: Str, gap: Gap) -> Problem {
  var details: List<Text> = ["{user} needs {gap.requirement.text()}"]
  var last: read Gap = gap
  while last.cause is some(cause) {
    details.push("{cause.header.text()} applies, but needs {cause.unmet.requirement.text()}")
    last = cause.unmet
  }

  missing = last.requirement
  if missing.subject is :variable(_) {
    details.push("add {missing.text()} to this declaration's `where` clause")
  } else if missing.subject.has_unknown() {
    details.push("nothing says what type ? is, so add an annotation such as ([]: List[Int])")
  }

  place.problem("missing requirement {missing.text()}", details)
}
