// The cartons that the warehouse stocks, and the pallet that it loads them on.
import fields
import json { Json }
import ./layer { Area }

pub type CartonName = Text where not it.is_blank(), "can't be blank"
pub type CartonSide = Int where 50 <= it <= 1500, "must be from 50 to 1,500 mm"
pub type CartonHeight = Int where 10 <= it <= 1500, "must be from 10 to 1,500 mm"
pub type Wall = Int where 0 <= it <= 50, "must be from 0 to 50 mm"
pub type CartonGrams = Int where 0 <= it <= 20_000, "must be from 0 to 20,000 g"
pub type Kilograms = Decimal(1)
pub type CartonLimit = Kilograms where 0.1 <= it <= 500.0, "must be from 0.1 to 500 kg"

// The sizes are those inside. `max_kg` is for the carton and its books together.
pub data Carton {
  key id: Int,
  name: CartonName,
  length: CartonSide,
  width: CartonSide,
  height: CartonHeight,
  wall: Wall,
  empty_grams: CartonGrams,
  max_kg: CartonLimit,
}

pub Carton is fields.Fields

// This carton with the fields that an edit changed. Another tab may have changed the rest since the
// edit began.
pub fn Carton.edited(self, before: Carton, after: Carton) -> Carton {
  claim result.id == @id
  claim if before == after { result == self }
  claim if before == self { result == Carton { ..after, id: @id } }

  Carton {
    id: @id,
    name: if after.name == before.name { @name } else { after.name },
    length: if after.length == before.length { @length } else { after.length },
    width: if after.width == before.width { @width } else { after.width },
    height: if after.height == before.height { @height } else { after.height },
    wall: if after.wall == before.wall { @wall } else { after.wall },
    empty_grams: if after.empty_grams == before.empty_grams {
      @empty_grams
    } else {
      after.empty_grams
    },
    max_kg: if after.max_kg == before.max_kg { @max_kg } else { after.max_kg },
  }
}

pub fn Carton.inside(self) -> Area { Area { length: @length, width: @width } }

pub fn Carton.outside(self) -> Area {
  claim result.length == @wall + @length + @wall and result.width == @wall + @width + @wall

  Area { length: @length + 2 * @wall, width: @width + 2 * @wall }
}

// The flaps overlap, so the top and the bottom are each two boards thick.
pub fn Carton.outside_height(self) -> Int {
  claim result == 2 * @wall + @height + 2 * @wall

  @height + 4 * @wall
}

pub type PalletSide = Int where 300 <= it <= 3000
pub type Deck = Int where 0 <= it <= 500
pub type PalletKg = Int where 0 <= it <= 200
pub type HeightLimit = Int where 100 <= it <= 4000
pub type WeightLimit = Int where 10 <= it <= 5000
pub type TitleLimit = Int where 1 <= it <= 8

// `deck` is the empty pallet's height. The height and weight limits are for the pallet and its load
// together. `max_titles` is how many titles may share a part pallet.
pub data Pallet {
  length: PalletSide,
  width: PalletSide,
  deck: Deck,
  empty_kg: PalletKg,
  max_height: HeightLimit,
  max_kg: WeightLimit,
  max_titles: TitleLimit = 1,
}

pub fn Pallet.top(self) -> Area { Area { length: @length, width: @width } }

pub data Warehouse { cartons: List<Carton>, pallet: Pallet }
pub Warehouse is Json
