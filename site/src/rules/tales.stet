// The book of tales. They all have the same people, map and rules.
import json { Json }
import ./cast { Beginning, Villager }
import ./terms { Terms }
import ./village { Village }

// Par is the fewest rainbows that can win the tale, as a test shows.
pub table Tale   | title: Str          | beginning: Beginning | par: Int {
  ballystill     | "Ballystill"        | :usual               | 3
  bread_and_iron | "Bread and Iron"    | :usual               | 2
  fair           | "Before the Fair"   | :usual               | 3
  bad_knee       | "Fergal's Bad Knee" | :usual               | 4
  wedding        | "The Wedding"       | :wedding             | 4
  topsy_turvy    | "Topsy-turvy"       | :topsy_turvy         | 5
}

pub Tale is Json

pub table terms_of(tale: Tale) -> Terms {
  :ballystill     => Terms {}
  :bread_and_iron => Terms { promise: some(:never_neglected([:baker])) }
  :fair           => Terms { days: 8 }
  :bad_knee       => Terms { promise: some(:never_sets_out(:fergal)) }
  :wedding        => Terms { promise: some(:never_neglected([:baker, :publican])) }
  :topsy_turvy    => Terms { days: 14 }
}

// Who has to be in their right place.
pub type Wish = everyone | just(List<Villager>)

pub table wish_of(tale: Tale) -> Wish {
  :bread_and_iron => :just([:tom, :bridie])
  _               => :everyone
}

pub fn Wish.people(self) -> List<Villager> {
  match self {
    :everyone => Villager.all
    :just(people) => people
  }
}

pub fn Wish.is_granted_in(self, village: Village) -> Bool {
  claim result == every who in @people() {
    village.rota.holder(who.talent) == who and village.rota.awakened.has(who)
  }

  match self {
    :everyone => village.is_unstuck()
    :just(people) => people.all(who => village.rota.is_in_place(who))
  }
}
