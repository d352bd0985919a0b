// The people of Ballystill, the duties that keep it going, and how each feels about each.

// When several duties are vacant at once, they're offered round in this order.
pub table Duty | title: Str      | hours: Int {
  baker        | "Baker"         | 6
  peacemaker   | "Peacemaker"    | 3
  tyrant       | "Family tyrant" | 4
  publican     | "Publican"      | 6
  shepherd     | "Shepherd"      | 5
  teacher      | "Teacher"       | 5
  ringer       | "Bell-ringer"   | 2
  fiddler      | "Fiddler"       | 3
  postie       | "Postie"        | 4
  smith        | "Smith"         | 6
}

// `hours` is the time that someone has for duties each day. The eldest is listed first.
pub table Villager | called: Str | age: Int | hours: Int | talent: Duty {
  gran             | "Gran"      | 84       | 8          | :shepherd
  tadhg            | "Tadhg"     | 77       | 7          | :ringer
  tom              | "Tom"       | 63       | 9          | :baker
  quill            | "Quill"     | 58       | 8          | :fiddler
  bridie           | "Bridie"    | 49       | 8          | :smith
  declan           | "Declan"    | 45       | 9          | :peacemaker
  mossie           | "Mossie"    | 41       | 12         | :publican
  fergal           | "Fergal"    | 36       | 11         | :teacher
  nuala            | "Nuala"     | 31       | 8          | :tyrant
  oona             | "Oona"      | 19       | 9          | :postie
}

// How willing someone is to do a duty. Only a talent that has been found makes anyone devoted.
pub table Feeling | willingness: Int | words: Str {
  unable          | 0                | "can't do it"
  weary           | 1                | "sick of it"
  dutiful         | 2                | "if needs must"
  willing         | 3                | "wouldn't mind"
  keen            | 4                | "keen"
  devoted         | 5                | "born to it"
}

// How everyone feels before they've found out what they're good at.
pub table first_feeling(who: Villager, duty: Duty) -> Feeling {
  :gran   | :tyrant or :peacemaker         => :keen
  :gran   | :teacher                       => :willing
  :gran   | :shepherd                      => :dutiful
  :tadhg  | :fiddler                       => :keen
  :tadhg  | :ringer or :shepherd           => :willing
  :tadhg  | :publican                      => :dutiful
  :tom    | :baker or :ringer              => :willing
  :tom    | :teacher                       => :dutiful
  :tom    | :peacemaker                    => :weary
  :quill  | :tyrant                        => :keen
  :quill  | :teacher or :fiddler           => :dutiful
  :quill  | :postie                        => :weary
  :bridie | :smith or :publican or :tyrant => :willing
  :bridie | :baker                         => :dutiful
  :declan | :publican                      => :keen
  :declan | :smith or :fiddler             => :willing
  :declan | :peacemaker                    => :dutiful
  :mossie | :postie or :ringer or :baker   => :keen
  :mossie | :peacemaker or :teacher        => :keen
  :mossie | :publican                      => :willing
  :fergal | :shepherd                      => :willing
  :fergal | :smith or :teacher or :baker   => :dutiful
  :nuala  | :baker or :teacher or :postie  => :willing
  :nuala  | :tyrant or :ringer             => :dutiful
  :oona   | :postie or :fiddler            => :willing
  :oona   | :shepherd or :smith            => :weary
  _       | _                              => :unable
}

pub fn is_capable(who: Villager, duty: Duty) -> Bool { first_feeling(who, duty) != :unable }

// There's a place for everyone: each duty is the talent of just one villager, who is able to do it.
claim every duty: Duty { Villager.all.count(who => who.talent == duty) == 1 }

claim every who: Villager {
  is_capable(who, who.talent) and who.talent.hours <= who.hours
}

// The ways that the duties can be shared out when a tale begins.
pub type Beginning = usual | wedding | topsy_turvy

// Who does what on the day that the leprechaun arrives.
pub fn first_holder(beginning: Beginning, duty: Duty) -> Villager {
  (usual, wedding, topsy_turvy) = first_holders(duty)
  match beginning {
    :usual => usual
    :wedding => wedding
    :topsy_turvy => topsy_turvy
  }
}

table first_holders(duty: Duty) -> (Villager, Villager, Villager) {
  :baker      => (:bridie, :nuala, :fergal)
  :peacemaker => (:tom, :tom, :gran)
  :tyrant     => (:gran, :gran, :gran)
  :publican   => (:declan, :tadhg, :bridie)
  :shepherd   => (:oona, :fergal, :tadhg)
  :teacher    => (:quill, :mossie, :mossie)
  :ringer     => (:mossie, :tom, :mossie)
  :fiddler    => (:tadhg, :declan, :declan)
  :postie     => (:mossie, :quill, :quill)
  :smith      => (:fergal, :oona, :oona)
}

// The village is thoroughly stuck, since nobody begins in the right place.
claim every beginning: Beginning {
  every duty: Duty { first_holder(beginning, duty).talent != duty }
}

expect Villager.all.sorted_by(who => -who.age) == Villager.all
