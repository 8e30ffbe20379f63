// The lemmas of draft.stet, and the terms that only its proofs use.

part of draft

// Nothing has changed, except that more ingredients may be in use.
spec fn Draft.only_uses_more(self, before: Draft) -> Bool {
  identical(@records, before.records)
    and identical(@shapes, before.shapes)
    and @numbering.extends(before.numbering)
    and @uses.size >= before.uses.size
    and every id, count in before.uses { @uses[id] >= count }
}

spec fn Draft.is_in_use(self, id: Id, ingredient: Ingredient) -> Bool {
  id < @uses.size
    and @uses[id] > 0
    and if id == nothing {
      not @numbering.declared.can_supply(ingredient)
    } else {
      @numbering.original(id) == ingredient
    }
}

spec fn Picture.at(self, x: Int, y: Int) -> Id? {
  if 0 <= x < frame_side and 0 <= y < frame_side and has_bit(@filled, y * frame_side + x) {
    @ids[y * frame_side + x]
  } else {
    none
  }
}

// The picture has what the pattern wants in each place, and nothing else.
spec fn Draft.shows(self, picture: Picture, rows: [List<Ingredient?>], pose: Pose) -> Bool {
  every place: Place {
    match (picture.at(place.x, place.y), wanted_at(rows, pose, corner_of(pose), place)) {
      (some(id), some(ingredient)) => id != nothing and @is_in_use(id, ingredient)
      (id, ingredient) => id is none and ingredient is none
    }
  }
}

spec fn corner_of(pose: Pose) -> Place {
  Place { x: if pose.is_mirrored { frame_side - 1 } else { 0 }, y: 0 }
}

spec fn has_unsupplied(classes: Classes, rows: [List<Ingredient?>]) -> Bool {
  any row in rows {
    any cell in row {
      cell is some(ingredient) and not classes.can_supply(ingredient)
    }
  }
}

spec fn has_ingredient(rows: [List<Ingredient?>]) -> Bool {
  any row in rows {
    any cell in row { cell is not none }
  }
}

spec fn are_known(classes: Classes, cells: [Ingredient?]) -> Bool {
  every cell in cells {
    cell is not some(ingredient) or is_known(classes, ingredient)
  }
}

spec fn Draft.shows_before(
  self,
  end_x: Int,
  end_y: Int,
  picture: Picture,
  rows: [List<Ingredient?>],
) -> Bool {
  every place: Place {
    is_read = place.y < end_y or (place.y == end_y and place.x < end_x)
    match (
      picture.at(place.x, place.y),
      wanted_at(rows, as_written, corner_of(as_written), place),
    ) {
      (some(id), some(ingredient)) => is_read and id != nothing and @is_in_use(id, ingredient)
      (id, ingredient) => id is none and (ingredient is none or not is_read)
    }
  }
}

spec fn Draft.way_of(self, picture: Picture) -> Way {
  opaque

  claim not result.is_shapeless
    and result.cells == mask_cells(picture.filled)
    and result.ingredients.size == result.cells.size
  claim every slot, cell in result.cells {
    result.ingredients[slot]
      == (@numbering.original(picture.at(cell.x, cell.y) else nothing) else Ingredient.item(0))
  }

  cells = mask_cells(picture.filled)
  Way {
    is_shapeless: false,
    cells,
    ingredients: cells.map(
      cell => @numbering.original(picture.at(cell.x, cell.y) else nothing) else Ingredient.item(0)
    ),
  }
}

proof fn picture_is_a_way(
  draft: Draft,
  picture: Picture,
  rows: [List<Ingredient?>],
  pose: Pose,
  slots: [Id],
) {
  require draft.shows(picture, rows, pose), slots.size == bits_of(picture.filled).size
  require every slot, at in bits_of(picture.filled) {
    at < frame_size and slots[slot] == picture.ids[at]
  }

  way = draft.way_of(picture)

  claim lays_out(rows, pose, way.cells, way.ingredients)
  claim stand_for(slots, way.ingredients, draft.numbering) and are_used(slots, draft.uses)

  prove every slot, cell in way.cells {
    picture.at(cell.x, cell.y) == slots[slot]
      and wanted_at(rows, pose, corner_of(pose), place_of(cell)) == way.ingredients[slot]
  }

  prove every place: Place {
    picture.at(place.x, place.y) is none
      or bits_of(picture.filled).has(place.y * frame_side + place.x)
  }

  prove lays_out_at(rows, pose, corner_of(pose), way.cells, way.ingredients)
}

spec fn rows_of(pattern: Pattern) -> [List<Ingredient?>] {
  if pattern is :shaped(rows) | :unmirrored(rows) | :turnable(rows) { rows } else { [] }
}
