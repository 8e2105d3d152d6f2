// Why the search loses nothing by the shortcuts that a draft gives it.
part of draft

pub proof fn loads_only_loadable(
  trip: Trip,
  choices: [List<Size>],
  loadable: [Size],
  rival: [Size?],
  empty: [Size?],
) {
  require lists_choices(trip, choices), is_allowed(trip, rival)
  require every i, places in choices { places.is_empty() or loadable.has(i) }
  require empty.size == rival.size, every place in empty { place is none }
  claim loading.adds_to(rival, empty, loadable)

  prove every i, place in rival {
    if place is some(at) { choices[i].has(at) }
  } by {
    loading.fitting_place_accepts(trip, rival, i)
  }
}

// What the search may take for granted about any safe loading that adds to this draft.
pub proof fn Draft.admits(self, rival: [Size?], addable: [Size]) {
  require is_allowed(@trip, rival), loading.adds_to(rival, @places, addable)
  claim @overload_kg == 0 and @cargo_kg <= total(@trip, rival, :kg) <= @max_cargo_kg
  claim every i, place in rival {
    if place is some(at) and @places[i] is none { @choices[i].has(at) and @is_free(at) }
  }

  loading.totals_only_grow(@trip, rival, @places, :kg)
  @has_room_for(rival)
}

// The part of that which holds whatever the envelope.
pub proof fn Draft.has_room_for(self, rival: [Size?]) {
  require loading.is_placeable(@trip, rival), loading.keeps_places(rival, @places)
  claim @overload_kg == 0
  claim every i, place in rival {
    if place is some(at) and @places[i] is none { @choices[i].has(at) and @is_free(at) }
  }

  prove every i, stretch in @trip.stretches { @stretch_spare_kg[i] >= 0 } by {
    loading.totals_only_grow(@trip, rival, @places, :kg_in(stretch))
  }

  prove every i, place in rival {
    if place is some(at) and @places[i] is none { @choices[i].has(at) and @is_free(at) }
  } by {
    loading.fitting_place_accepts(@trip, rival, i)
    loading.fitting_place_is_free(@trip, rival, @places, i, rival[i] else 0)
  }
}
