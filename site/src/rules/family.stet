// The fifteen families: what each starts with, and who speaks for it over three generations.

// What a household cares about most. Its outlook counts the concerns that bear on this double.
pub table Worry | label: Str {
  herd          | "the herd"
  drought       | "drought"
  wages         | "this year's work"
  presses       | "future work"
  seedlings     | "the heirs"
  ready_money   | "ready money"
  reserve       | "the chest"
}

pub type Dress = scarf | turban
pub data Head { name: Text, dress: Dress, worry: Worry }

// Hands are the people who can work at the presses, and mouths are all who have to be fed.
pub table Family | surname: Str | goats: u8 | hands: u8 | mouths: u8 | savings: Int {
  amghar         | "Amghar"     | 28        | 0         | 7          | 18_000
  ouhmad         | "Ouhmad"     | 22        | 1         | 7          | 12_000
  bounit         | "Bounit"     | 18        | 1         | 8          | 3000
  agourram       | "Agourram"   | 15        | 1         | 5          | 19_000
  idbella        | "Idbella"    | 13        | 2         | 7          | 7000
  azenkd         | "Azenkd"     | 11        | 1         | 6          | 4000
  oubaha         | "Oubaha"     | 10        | 2         | 5          | 14_000
  amzil          | "Amzil"      | 8         | 2         | 5          | 9000
  boulahri       | "Boulahri"   | 7         | 2         | 6          | 1500
  afoulki        | "Afoulki"    | 6         | 3         | 5          | 10_000
  tamri          | "Tamri"      | 5         | 2         | 5          | 2000
  anflous        | "Anflous"    | 4         | 3         | 4          | 12_000
  igider         | "Igider"     | 3         | 4         | 5          | 6000
  taleb          | "Taleb"      | 0         | 2         | 2          | 11_000
  assafou        | "Assafou"    | 0         | 4         | 5          | 500
}

pub const household_count = Family.all.size

fn woman(name: Str, worry: Worry) -> Head { Head { name, dress: :scarf, worry } }
fn man(name: Str, worry: Worry) -> Head { Head { name, dress: :turban, worry } }

table heads(family: Family) -> List<Head> {
  :amghar   => [man("Lahcen", :herd), man("Yidir", :drought), woman("Tilila", :herd)]
  :ouhmad   => [man("Brahim", :drought), woman("Zahra", :herd), man("Anir", :reserve)]
  :bounit   => [woman("Rkia", :ready_money), man("Hmad", :herd), man("Ayyur", :drought)]
  :agourram => [man("Mbark", :seedlings), man("Said", :reserve), woman("Titrit", :seedlings)]
  :idbella  => [woman("Ijja", :herd), woman("Naima", :presses), man("Amnay", :ready_money)]
  :azenkd   => [man("Bihi", :drought), man("Omar", :ready_money), woman("Dihya", :wages)]
  :oubaha   => [woman("Mina", :reserve), man("Driss", :seedlings), woman("Sara", :herd)]
  :amzil    => [man("Ali", :presses), woman("Malika", :drought), man("Yuba", :presses)]
  :boulahri => [woman("Itto", :ready_money), man("Hassan", :wages), woman("Imane", :seedlings)]
  :afoulki  => [woman("Fadma", :seedlings), woman("Latifa", :ready_money), man("Ziri", :reserve)]
  :tamri    => [man("Moh", :herd), woman("Saadia", :seedlings), man("Ilyas", :ready_money)]
  :anflous  => [man("Belaid", :reserve), man("Rachid", :ready_money), woman("Tiziri", :presses)]
  :igider   => [woman("Aicha", :presses), woman("Jamila", :wages), woman("Salma", :ready_money)]
  :taleb    => [man("Yahya", :seedlings), woman("Khadija", :reserve), man("Adam", :wages)]
  :assafou  => [woman("Zaina", :wages), woman("Hafida", :presses), woman("Nora", :seedlings)]
}

// A head speaks for 24 years. The families hand over one at a time, in a scattered order.
pub fn Family.head(self, year: Size) -> Head {
  first_handover = 9 + (Int(self) * 7 + 4) % household_count
  generation = [first_handover, first_handover + 24].count(handover => handover <= year)
  heads(self)[generation]
}
