// What the page says about each secret, and each innocent way of learning it.
import ../rules/secrets { Fact, Pretext }

pub table invitation(pretext: Pretext) -> Str {
  :menu         => "Read the breakfast menu"
  :orders       => "Read the standing orders"
  :boots        => "Chat about Tam’s boots"
  :romance      => "Chat about Lady Vesper’s youth"
  :draught      => "Chat about Father Anselm’s cough"
  :bill         => "Read the joiner’s bill"
  :mouse        => "Chat about the dead mouse"
  :cellar_book  => "Read the cellar book"
  :dusting      => "Chat about Pia’s dusting"
  :lost_saw     => "Read the steward’s notice"
  :slate        => "Read the stable slate"
  :laundry_list => "Read the laundry list"
}

pub table subject(pretext: Pretext) -> Str {
  :menu         => "the breakfast menu"
  :orders       => "the standing orders"
  :boots        => "Tam’s boots"
  :romance      => "Lady Vesper’s youth"
  :draught      => "Father Anselm’s cough"
  :bill         => "the joiner’s bill"
  :mouse        => "the dead mouse"
  :cellar_book  => "the cellar book"
  :dusting      => "Pia’s dusting"
  :lost_saw     => "the steward’s notice"
  :slate        => "the stable slate"
  :laundry_list => "the laundry list"
}

pub table wording(pretext: Pretext) -> Str {
  :menu         => "“For His Grace: toast and marmalade. Inform the Captain, as usual.”"
  :orders       => "“Today’s word is orange, comes in a jar, and is not to be written down.”"
  :boots        => "“Straw on one and claret on the other? Couldn’t say how. I’m just quick.”"
  :romance      => "“I was forever going down for a bottle, and coming back with hay in my hair.”"
  :draught      => "“It’s the draught in the library. It blows straight out of Theology.”"
  :bill         => "“To oiling the hinges of one bookcase, four crowns. To forgetting it, six.”"
  :mouse        => "“It licked the cork of His Grace’s own bottle, and look. No palate, mice.”"
  :cellar_book  => "“Out: one bottle, for the toast. In: the same, recorked. Out: rat poison.”"
  :dusting      => "“Bits of rope all over the throne, like it’s been snowing string.”"
  :lost_saw     => "“Would whoever borrowed the long ladder and the saw wipe off the candle wax.”"
  :slate        => "“Count Sabato: the black horse, five past noon. Mourning plumes.”"
  :laundry_list => "“Coronation robes, one set. Take in to fit Count Sabato by one o’clock.”"
}

pub table statement(fact: Fact) -> Str {
  :watchword  => "The word for the Duke’s door is “marmalade”."
  :tunnel     => "A tunnel joins the Wine Cellar to the Stables. One lever opens both ends."
  :bookcase   => "A bookcase in the Library swings into the Duke’s Study."
  :poison     => "The wine for the noon toast is poisoned."
  :chandelier => "The rope of the chandelier over the throne is cut half through."
  :traitor    => "Count Sabato is behind it all, and has a dagger in reserve."
}

pub table command(fact: Fact) -> Str {
  :watchword  => "Give the watchword"
  :tunnel     => "Take the tunnel"
  :bookcase   => "Go through the bookcase"
  :poison     => "Warn him of the poison"
  :chandelier => "Warn him of the chandelier"
  :traitor    => "Denounce the Count"
}

// This follows "you".
pub table deed(fact: Fact) -> Str {
  :watchword  => "gave the watchword"
  :tunnel     => "opened the tunnel"
  :bookcase   => "opened the bookcase"
  :poison     => "said that the wine was poisoned"
  :chandelier => "said that the chandelier would fall"
  :traitor    => "called the Count a traitor"
}

pub table success(fact: Fact) -> Str {
  :watchword  => "“Marmalade,” you say. The Captain stands aside with visible regret."
  :tunnel     => "You pull the third hook from the left, and come up at the far end with cobwebs on."
  :bookcase   => "You tug at Sermons, Volume IX, and the wall turns round with you on it."
  :poison     => "“Poisoned? And it was such a good year.” The Duke will not drink."
  :chandelier => "“I never liked that thing.” The Duke will not sit under it."
  :traitor    => "“Sabato? But he’s always asking after my health.” The Duke will have him watched."
}

// How you pry into a fact's hiding place, and what you find. The dangers aren't hidden anywhere.
pub table prying(fact: Fact) -> Str {
  :watchword => "Force the Captain’s locker"
  :tunnel    => "Pick the lock of the vestry chest"
  else       => "Turn the telescope on the palace"
}

pub table discovery(fact: Fact) -> Str {
  :watchword => "Under the socks is a card: “Today’s watchword: MARMALADE.”"
  :tunnel    => "A smuggler’s map shows a tunnel from the Wine Cellar to the Stables."
  else       => "Through two windows you see it: one Library bookcase backs on to the Duke’s Study, on hinges."
}
