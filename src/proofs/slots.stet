// Lemmas for slots.stet.

part of slots

pub proof fn kept_field_holds(before: Slots, after: Slots, place: Place, value: Value) {
  require keeps_field(before, after, place)
  claim slot_at(after, place.frame).frame.holds(place.field, value)
    == slot_at(before, place.frame).frame.holds(place.field, value)
}
