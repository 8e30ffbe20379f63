// Turns recipes into patterns, one recipe at a time.

part proofs/draft

import ./grid { Mask, frame_side, frame_size, mask_cells, same_shape }
import ./ingredients { Classes, Ingredient }
import ./numbering { Id, Numbering, nothing }
import ./ones { bits_of, ones }
import ./recipes { Match, Pattern, Pose, as_written, layouts, mirror_image }
import ./records { PatternId, Record, Records }
import ./rules { Place, allows, asks_for, is_faulty, is_known, wanted_at }
import ./shapes { Shape, Shapes }
import ./proofs/ways { Way, is_hopeless, layout_can_move, lays_out, lays_out_at, place_of }

pub type Draft {
  pub readonly numbering: Numbering,
  pub readonly shapes: Shapes = Shapes.new(),
  // How many times the recipes ask for each ingredient.
  pub readonly uses: List<u32> = [],
  pub readonly records: Records = Records.new(),
}
  claim @numbering.members.count() == 0
  claim every pattern: PatternId {
    if @records.all.get(pattern) is some(record) {
      is_numbered(record, @numbering, @shapes) and are_used(record.slots, @uses)
    }
  }

// A record's numbers stand for the shape and the ingredients of its way.
pub spec fn is_numbered(record: Record, numbering: Numbering, shapes: Shapes) -> Bool {
  way = record.way
  record.slots.size == shapes.cells_of(record.shape).size
    and stand_for(record.slots, way.ingredients, numbering)
    and if way.is_shapeless {
      shapes.has_shapeless(record.shape)
    } else {
      shapes.is_shape_of(record.shape, way.cells)
    }
}

pub spec fn stand_for(ids: [Id], ingredients: [Ingredient], numbering: Numbering) -> Bool {
  ids.size == ingredients.size and every at, id in ids { numbering.original(id) == ingredients[at] }
}

pub spec fn are_used(ids: [Id], uses: [u32]) -> Bool {
  every id in ids { id < uses.size and uses[id] > 0 }
}

// One of the records is this way to make the recipe.
pub spec fn has_way(
  all: SpecMap<PatternId, Record>,
  recipe: Int,
  pattern: Pattern,
  pose: Pose,
) -> Bool {
  any id: PatternId {
    all.get(id) is some(record) and record.made.recipe == recipe and record.way.is_of(pattern, pose)
  }
}

pub spec fn has_every_way(all: SpecMap<PatternId, Record>, recipe: Int, pattern: Pattern) -> Bool {
  every pose: Pose {
    if allows(pattern, pose) { has_way(all, recipe, pattern, pose) }
  }
}

// Any record that wasn't there before comes last, and is a way to make this recipe.
pub spec fn Draft.adds_to(self, before: Draft, made: Match, pattern: Pattern) -> Bool {
  identical(@numbering.declared, before.numbering.declared)
    and @records.end() >= before.records.end()
    and every id: PatternId {
      if id < before.records.end() {
        @records.all.get(id) == before.records.all.get(id)
      } else {
        @records.all.get(id) is not some(record)
          or (record.made == made and record.way.is_for(pattern))
      }
    }
}

pub fn Draft.new(classes: Classes, recipe_count: Size) -> Draft {
  claim identical(result.numbering.declared, classes) and result.records.end() == 0

  Draft { numbering: Numbering.new(classes, 256 + 4 * recipe_count) }
}

pub fn Draft.into_parts(take self) -> (Numbering, Shapes, List<u32>, Records) {
  Draft { numbering, shapes, uses, records } = take self
  (numbering, shapes, uses, records)
}

// Returns none if the pattern has no ingredients, or uses a class that wasn't declared. One that
// needs an empty class is left out, since nobody can make it. `ids` is scratch space.
pub fn Draft.add(edit self, made: Match, pattern: Pattern, edit ids: List<Id>) -> ()? {
  claim @adds_to(old self, made, pattern)
  claim result is none
    or has_every_way(@records.all, made.recipe, pattern)
    or is_hopeless(@numbering.declared, pattern)
  claim result is none or not is_faulty(@numbering.declared, pattern)

  match pattern {
    :shapeless(ingredients) => {
      try @use_all(ingredients, edit ids)
      if ids.is_empty() { return none }
      prove asks_for(pattern, ingredients[0])
      if ids.has(nothing) { return () }

      spec way = Way { is_shapeless: true, cells: [], ingredients }
      shape = @shapes.add_shapeless(ids.size)
      @push(made, shape, ids, proof_only(way), proof_only(pattern))
    }
    :shaped(rows) | :unmirrored(rows) | :turnable(rows) => match try @use_rows(rows) {
      :empty => return none
      :hopeless => {}
      :small(picture) if pattern is not :turnable(_) => @add_small(made, pattern, picture)
      :small(_) | :large => @add_layouts(made, pattern)
    }
  }

  ()
}

inline fn Draft.use(edit self, ingredient: Ingredient) -> Id? {
  claim @only_uses_more(old self) and if result is some(id) { @is_in_use(id, ingredient) }
  claim result is none or is_known(@numbering.declared, ingredient)

  id = try @numbering.add(ingredient)
  if id >= @uses.size { @uses.grow_to(@numbering.count(), 0) }
  @uses[id] += 1
  id
}

inline fn Draft.use_all(edit self, ingredients: [Ingredient], edit ids: List<Id>) -> ()? {
  claim @only_uses_more(old self)
  claim result is none
    or (ids.size == ingredients.size and every at, id in ids { @is_in_use(id, ingredients[at]) })
  claim result is none or every wanted in ingredients { is_known(@numbering.declared, wanted) }

  ids.clear()
  for done, ingredient in ingredients {
    invariant @only_uses_more(old self) and ids.size == done

    ids.push(try @use(ingredient))
  }

  ()
}

// A pattern that lies in the frame, with an Id in each cell that it fills.
type Picture { ids: [Id; frame_size] = [nothing; frame_size], filled: Mask = 0 }

type Rows = empty | hopeless | small(Picture) | large

inline fn Draft.use_rows(edit self, rows: [List<Ingredient?>]) -> Rows? {
  claim @only_uses_more(old self)
  claim if result is some(:hopeless) { has_unsupplied(@numbering.declared, rows) }
  claim if result is some(:small(picture)) { @shows(picture, rows, as_written) }
  claim result is none or every row in rows { are_known(@numbering.declared, row) }
  claim result is none or result is some(:empty) or has_ingredient(rows)

  var picture = Picture {}, is_empty = true, is_hopeless = false, is_small = true
  for y, row in rows {
    invariant is_empty or has_ingredient(rows)
    invariant if is_hopeless {
      has_unsupplied(@numbering.declared, rows)
    } else {
      not is_small or @shows_before(0, y, picture, rows)
    }

    for x, cell in row {
      invariant are_known(@numbering.declared, row[..x])
      invariant if is_hopeless {
        has_unsupplied(@numbering.declared, rows)
      } else {
        not is_small or @shows_before(x, y, picture, rows)
      }

      id = try @use(cell else continue)
      is_empty = false
      is_hopeless |= id == nothing
      is_small = is_small and x < frame_side and y < frame_side
      if is_small { picture.put(x, y, id) }
    }
  }

  if is_empty {
    :empty
  } else if is_hopeless {
    :hopeless
  } else if is_small {
    :small(picture)
  } else {
    :large
  }
}

inline fn Picture.put(edit self, x: Size, y: Size, id: Id) {
  require x < frame_side and y < frame_side

  claim every place: Place {
    @at(place.x, place.y)
      == if place.x == x and place.y == y { some(id) } else { (old self).at(place.x, place.y) }
  }

  @ids[y * frame_side + x] = id
  @filled |= u16(1) << (y * frame_side + x)
}

inline fn Picture.flipped(self) -> Picture {
  claim every place: Place {
    result.at(place.x, place.y) == @at(frame_side - 1 - place.x, place.y)
  }

  ids = @ids
  filled =
    ((@filled & 0b001_001_001) << 2) | (@filled & 0b010_010_010) | ((@filled & 0b100_100_100) >> 2)

  Picture { ids: [ids[2], ids[1], ids[0], ids[5], ids[4], ids[3], ids[8], ids[7], ids[6]], filled }
}

// Returns the picture's Ids in reading order, and then some that mean nothing.
inline fn Picture.slots(self) -> [Id; frame_size] {
  claim bits_of(@filled).size <= frame_size
    and every slot, at in bits_of(@filled) { at < frame_size and result[slot] == @ids[at] }

  var slots = [nothing; frame_size]
  for slot, at in ones(@filled) {
    invariant slot <= min(bits_of(@filled).size, frame_size)
      and _rest.remaining() == bits_of(@filled)[slot..]
    invariant every done in 0..slot {
      bits_of(@filled)[done] < frame_size and slots[done] == @ids[bits_of(@filled)[done]]
    }

    slots[slot] = @ids[at]
  }

  slots
}

// Does what `add_layouts` does for a pattern that doesn't turn, without allocating.
fn Draft.add_small(edit self, made: Match, pattern: Pattern, picture: Picture) {
  proved require pattern is :shaped(rows) | :unmirrored(rows) and @shows(picture, rows, as_written)

  claim @adds_to(old self, made, pattern) and has_every_way(@records.all, made.recipe, pattern)

  spec rows = rows_of(pattern)
  spec way = @way_of(picture)
  (slots, size) = (picture.slots(), picture.filled.count_ones())
  proof picture_is_a_way(self, picture, rows, as_written, slots[..size])
  prove way.is_of(pattern, as_written)
  shape = @shapes.add_mask(picture.filled)
  @push(made, shape, slots[..size], proof_only(way), proof_only(pattern))
  if pattern is not :shaped(_) { return }

  flipped = picture.flipped()
  prove every place: Place {
    wanted_at(rows, mirror_image, corner_of(mirror_image), place)
      == wanted_at(rows, as_written, corner_of(as_written), Place {
        x: frame_side - 1 - place.x,
        y: place.y,
      })
  }

  spec mirror = @way_of(flipped)
  (mirror_slots, mirror_size) = (flipped.slots(), flipped.filled.count_ones())
  proof picture_is_a_way(self, flipped, rows, mirror_image, mirror_slots[..mirror_size])
  prove mirror.is_of(pattern, mirror_image)
  mirror_shape = @shapes.add_mask(flipped.filled)
  if mirror_shape != shape or mirror_slots != slots {
    @push(made, mirror_shape, mirror_slots[..mirror_size], proof_only(mirror), proof_only(pattern))
  } else {
    prove same_shape(mirror.cells, way.cells) and mirror.ingredients == way.ingredients
    proof layout_can_move(rows, mirror_image, mirror.cells, way.cells, mirror.ingredients)
  }

  prove has_way(@records.all, made.recipe, pattern, as_written)
  prove has_way(@records.all, made.recipe, pattern, mirror_image)
  prove every pose: Pose {
    not allows(pattern, pose) or pose == as_written or pose == mirror_image
  }
}

fn Draft.add_layouts(edit self, made: Match, pattern: Pattern) {
  proved require pattern is not :shapeless(_)

  claim @adds_to(old self, made, pattern) and has_every_way(@records.all, made.recipe, pattern)

  all = layouts(pattern)
  for done, layout in all {
    invariant @adds_to(old self, made, pattern)
    invariant every pose: Pose {
      if allows(pattern, pose) and all[..done].any(one => one.is_of(rows_of(pattern), pose)) {
        has_way(@records.all, made.recipe, pattern, pose)
      }
    }

    spec way = Way { is_shapeless: false, cells: layout.cells, ingredients: layout.ingredients }
    prove every pose: Pose {
      way.is_of(pattern, pose) == (allows(pattern, pose) and layout.is_of(rows_of(pattern), pose))
    }

    slots = layout.ingredients.map(ingredient => @used_id(ingredient))
    shape = @shapes.add(layout.cells)
    @push(made, shape, slots, proof_only(way), proof_only(pattern))
  }
}

fn Draft.used_id(self, ingredient: Ingredient) -> Id {
  claim result != nothing and @is_in_use(result, ingredient)

  id = @numbering.find(ingredient) else nothing
  if id == nothing or @uses[id] == 0 { panic("a layout has only its pattern's ingredients") }
  id
}

inline fn Draft.push(
  edit self,
  made: Match,
  shape: Shape,
  slots: [Id],
  way: ProofOnly<Way>,
  pattern: ProofOnly<Pattern>,
) {
  proved require is_numbered(Record { made, shape, slots, way }, @numbering, @shapes)
    and are_used(slots, @uses)
  proved require way.is_for(pattern)

  claim @adds_to(old self, made, pattern)
    and identical(self, Draft { ..old self, records: @records })
  claim @records.end() > (old @records).end()
  claim @records.all.get((old @records).end()) is some(record)
    and record.made == made
    and record.way == way

  @records.push(made, shape, slots, way)
}
