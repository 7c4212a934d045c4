// What the page says about each room and each courtier.
import ../rules/court { Courtier }
import ../rules/palace { Room }

pub table description(room: Room) -> Str {
  :tower       => "The bell hangs overhead, looking pleased with itself. Somebody has left a telescope."
  :library     => "Nine thousand volumes, of which the Duke has read the spines."
  :study       => "Maps of places that he means to visit, and a very good sofa."
  :throne_room => "Everything is laid for the noon toast, under half a ton of crystal."
  :chapel      => "Cold, quiet, and better locked than you’d expect."
  :music_room  => "A harpsichord, and three chairs placed as far from it as possible."
  :gallery     => "Eleven dukes in oils. None of them seems to have died in bed."
  :antechamber => "The Duke’s door is shut. Nobody goes through it without the watchword."
  :mirror_hall => "Forty of you, all looking as if they knew something."
  :cloister    => "Four sides of a square, for people who like to end up where they began."
  :laundry     => "Steam, starch, and everyone’s secrets pegged out in a row."
  :back_stairs => "The quickest way up, which is why the nobility have never heard of it."
  :great_hall  => "It was built to make visitors feel small, and it works."
  :orangery    => "Warm, fragrant, and made entirely of windows. Nothing here is private."
  :hedge_maze  => "Left, left, right, left. A gardener went in last spring."
  :cellar      => "Barrels to the ceiling, and a faint smell of horse."
  :kitchen     => "Copper pans and shouting. A mouse lies on the floor with its feet up."
  :courtyard   => "The fountain plays, and a pigeon lands on the same spot as always."
  :guardroom   => "Pikes, dice, and the Captain’s locker."
  :stables     => "Hay, harness, and a faint smell of claret."
}

pub table character(courtier: Courtier) -> Str {
  :duke     => "Trusts nobody who is well informed."
  :captain  => "Keeps the Duke’s door, and a list."
  :maid     => "Goes everywhere, and mentions it."
  :page     => "Runs errands, and his mouth."
  :cook     => "The cook. Never leaves her kitchen."
  :dowager  => "The Duke’s aunt, and his newspaper."
  :chaplain => "Hears everything. Repeats nothing."
  :count    => "The chamberlain. Repeats nothing."
}

pub table account_of_morning(courtier: Courtier) -> Str {
  :duke     => "“I brood in my study until I’m fetched, and then I’m toasted.”"
  :captain  => "“I stand here. Later on, I shall be standing here.”"
  :maid     => "“His Grace’s chocolate, then dust the throne, then the laundry till I drop.”"
  :page     => "“Stables, her ladyship, guardroom, cellar, and up with the wine by four minutes to!”"
  :cook     => "“My morning? I’m in it. It’s this room.”"
  :dowager  => "“Oranges, then mirrors, and then I go and tell my nephew everything.”"
  :chaplain => "“Prayers, a stroll, and then the library, where I rest my eyes.”"
  :count    => "“A fitting, and a look at the clock. I should so hate to be late.”"
}
