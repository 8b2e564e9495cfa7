// Students and supervisors, seen alike as people who may have a conflict.
import ./clinic { Clinic, StudentId, SupervisorId }
import ./names { Name }
import ./promises { employers_of }

pub type PersonId = student(StudentId) | supervisor(SupervisorId)
pub data Person { id: PersonId, name: Text, employers: List<Name> }

pub fn everyone(clinic: Clinic) -> List<Person> {
  claim every person in result { employers_of(clinic, person.id) == person.employers }
  claim every id: PersonId {
    if employers_of(clinic, id) is not none {
      any person in result { person.id == id }
    }
  }

  clinic.students.map((id, it) => Person {
    id: :student(id),
    name: it.name,
    employers: it.employers,
  })
    + clinic.supervisors.map((id, it) => Person {
      id: :supervisor(id),
      name: it.name,
      employers: it.employers,
    })
}
