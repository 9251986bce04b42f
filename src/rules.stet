// The neighbor rules, which say what kind of room a gap can become. The screen lists them from the
// same tables that the builder uses.
import ./room { Floor, Kind, Place, Rooms, Side }

// A gap that has all of `needs` around it can only become `makes`.
pub data Recipe { needs: List<Kind>, makes: Kind }

// These never stand side by side. Nor do two of a kind, apart from Halls.
pub const feuds: [(Kind, Kind); 2] = [(:garden, :armory), (:library, :kitchen)]

pub table goal(floor: Floor) -> Recipe {
  :ground => Recipe { needs: [:library, :kitchen], makes: :stairs }
  :middle => Recipe { needs: [:chapel, :armory], makes: :stairs }
  :top    => Recipe { needs: [:chapel, :gallery, :kitchen], makes: :throne }
}

// If several of these fit a gap, the earliest wins.
pub fn recipes(floor: Floor) -> [Recipe; 6] {
  [
    goal(floor),
    Recipe { needs: [:garden, :library], makes: :chapel },
    Recipe { needs: [:library, :armory], makes: :gallery },
    Recipe { needs: [:armory, :kitchen], makes: :vault },
    Recipe { needs: [:garden, :kitchen], makes: :well },
    Recipe { needs: [:garden, :armory], makes: :mirror },
  ]
}

type Weight = Int where 0 <= it <= 12

// The palace favors what she doesn't have in mind, so what she holds steers even a free choice.
table weight(kind: Kind, is_remembered: Bool) -> Weight {
  :garden or :library or :armory or :kitchen          | false => 12
  :garden or :library or :armory or :kitchen          | true  => 3
  :hall or :closet                                    | false => 6
  :hall or :closet                                    | true  => 3
  :well or :mirror                                    | false => 3
  :well or :mirror                                    | true  => 1
  :chapel or :gallery or :vault or :stairs or :throne | _     => 0
}

pub fn comes_by_chance(kind: Kind) -> Bool { weight(kind, is_remembered: false) > 0 }

fn is_beside(rooms: Rooms, place: Place, kind: Kind) -> Bool {
  claim result == touches(rooms, place, kind)

  Side.all.any(side => place.next(side) is some(next) and rooms.get(next)?.kind == kind)
}

pub fn is_banned(rooms: Rooms, place: Place, kind: Kind) -> Bool {
  claim result == not suits_neighbors(rooms, place, kind)

  if kind is not :hall and is_beside(rooms, place, kind) { return true }
  feuds.any(((one, other)) => {
    (kind == one and is_beside(rooms, place, other))
      or (kind == other and is_beside(rooms, place, one))
  })
}

// Returns the kind that the rooms around this gap force it to be, if they do.
pub fn forced_kind(rooms: Rooms, floor: Floor, place: Place) -> Kind? {
  claim result == required_kind(rooms, floor, place)

  for recipe in recipes(floor) {
    has_needs = recipe.needs.all(kind => is_beside(rooms, place, kind))
    if has_needs and not is_banned(rooms, place, recipe.makes) { return recipe.makes }
  }

  none
}

pub data Chance { kind: Kind, weight: Weight }

// Lists all that this gap could become. A Hall fits anywhere, so there's always something.
pub fn chances(rooms: Rooms, floor: Floor, place: Place) -> List<Chance> {
  claim result.size > 0
  claim every chance in result { obeys_rules(rooms, floor, place, chance.kind) }

  // Whatever the rules allow has a chance, so she can always get a kind that she needs.
  claim every kind: Kind {
    if obeys_rules(rooms, floor, place, kind) { result.any(chance => chance.kind == kind) }
  }

  claim every chance in result { chance.weight > 0 }

  if forced_kind(rooms, floor, place) is some(kind) { return [Chance { kind, weight: 1 }] }
  Kind.all
    .filter(kind => not is_banned(rooms, place, kind))
    .map(kind => Chance { kind, weight: weight(kind, rooms.any((_, room) => room.kind == kind)) })
    .filter(chance => chance.weight > 0)
}

// What a gap could become, without the odds.
pub data Outlook { kinds: List<Kind>, is_forced: Bool }

pub fn outlook(rooms: Rooms, floor: Floor, place: Place) -> Outlook {
  claim every kind: Kind {
    result.kinds.has(kind) == obeys_rules(rooms, floor, place, kind)
  }

  claim result.is_forced == (required_kind(rooms, floor, place) is not none)

  Outlook {
    kinds: chances(rooms, floor, place).map(chance => chance.kind),
    is_forced: forced_kind(rooms, floor, place) is not none,
  }
}

// The rest of this file says the rules again, as a player reads them, for the claims to use.

pub spec fn obeys_rules(rooms: Rooms, floor: Floor, place: Place, kind: Kind) -> Bool {
  follows_recipes = match required_kind(rooms, floor, place) {
    some(required) => kind == required
    none => kind is not :chapel | :gallery | :vault | :stairs | :throne
  }

  follows_recipes and suits_neighbors(rooms, place, kind)
}

pub spec fn suits_neighbors(rooms: Rooms, place: Place, kind: Kind) -> Bool {
  (kind == :hall or not touches(rooms, place, kind)) and match kind {
    :garden => not touches(rooms, place, :armory)
    :armory => not touches(rooms, place, :garden)
    :library => not touches(rooms, place, :kitchen)
    :kitchen => not touches(rooms, place, :library)
    else => true
  }
}

spec fn required_kind(rooms: Rooms, floor: Floor, place: Place) -> Kind? {
  garden = touches(rooms, place, :garden)
  library = touches(rooms, place, :library)
  armory = touches(rooms, place, :armory)
  kitchen = touches(rooms, place, :kitchen)
  chapel = touches(rooms, place, :chapel)
  gallery = touches(rooms, place, :gallery)
  stairs = touches(rooms, place, :stairs)
  throne = touches(rooms, place, :throne)

  if floor == :ground and library and kitchen and not stairs { return :stairs }
  if floor == :middle and chapel and armory and not stairs { return :stairs }
  if floor == :top and chapel and gallery and kitchen and not throne { return :throne }
  if garden and library and not chapel { return :chapel }
  if library and armory and not gallery { return :gallery }
  if armory and kitchen and not touches(rooms, place, :vault) { return :vault }
  if garden and kitchen and not touches(rooms, place, :well) { return :well }
  if garden and armory and not touches(rooms, place, :mirror) { return :mirror }
  none
}

spec fn touches(rooms: Rooms, place: Place, kind: Kind) -> Bool {
  is_at(rooms, place.x, place.y - 1, kind)
    or is_at(rooms, place.x + 1, place.y, kind)
    or is_at(rooms, place.x, place.y + 1, kind)
    or is_at(rooms, place.x - 1, place.y, kind)
}

spec fn is_at(rooms: Rooms, x: Int, y: Int, kind: Kind) -> Bool {
  0 <= x < 5 and 0 <= y < 5 and rooms.get(Place { x, y }) is some(room) and room.kind == kind
}
