// A step is about 80 m northward, so that the parishes lie across a few strips of latitude.
data Offset { north: u8, east: u8 }

fn Offset.parish(self, latitude: F64) -> Parish {
  Parish {
    name: "Somewhere",
    latitude: latitude + F64(@north) * 0.0007,
    longitude: F64(@east) * 0.0003,
  }
}

test "the strips find the neighbors that measuring to every parish does" (offsets: [Offset; 12]) {
  for latitude in [53.75, -0.1, -33.95] {
    var state = State {}
    for index, offset in offsets {
      state.parishes.put("p{index}", ParishRow { added_by: "ann", parish: offset.parish(latitude) })
    }

    for offset in offsets {
      parish = offset.parish(latitude)
      near = state.parishes.all().keys().filter(id => state.parish(id).is_near(parish))
      expect parishes_near(state, parish).sorted() == near
    }
  }
}
