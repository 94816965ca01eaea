// What the steps of a search cost, so that a page of the inbox can stop before it's slow. A read of
// the store can't look at the clock. These were measured, and a unit is about 0.1 µs.
import ./entry { Entry, Role }
import ./people { Field }

pub const per_page = 10_000_000

pub const least_per_weighing = 10

// Finding the next entry in the index, and fetching it.
pub const per_entry = 40

// Asking the store for one parish's count of a name. A count that's remembered costs 1.
pub const per_stored_count = 30

// Weighing an entry for one ancestor takes longer the more roles there are, and the more they say.
pub fn to_weigh(entry: Entry, roles: [Role]) -> Int {
  claim result >= least_per_weighing

  least_per_weighing * max(roles.size, 1) + roles.sum(role => {
    person = entry.subject(role)
    Field.all.sum(field => person.written(field).size)
  })
}
