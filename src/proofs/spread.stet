// Lemmas for the claim about how many trips `Spread.open` covers.
part of spread

proof fn no_weight_covers_nothing(by_room: [Nat], weights: [Nat]) {
  require every weight in by_room { weight.value() == 0 }
  claim covered_by(by_room, weights) == 0
}

proof fn one_weight_changes(by_room: [Nat], room: Int, weight: Nat, weights: [Nat]) {
  require 0 <= room < by_room.size
  claim covered_by(by_room.with_item_at(room, weight), weights)
    == covered_by(by_room, weights)
      + (weight.value() - by_room[room].value()) * expected_up_to(weights, room)
}

proof fn spare_people_cover_nothing(weights: [Nat], room: Int, people: Int) {
  claim if min(room, weights.size - 1) == min(people, weights.size - 1) {
    expected_up_to(weights, room) == expected_up_to(weights, people)
  }
}
