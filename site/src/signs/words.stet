// What's said at each sign.
import ./sign { Sign }

pub table tip(sign: Sign) -> Str {
  :lollipop   => "The keeper is coming! Plant a dot on each side of the pink tube, so that their patches meet right on it. The later dot has less time to grow, so it goes one cell closer, in the same row."
  :cocktail   => "Three spaces, three dots. Start at the far left or right, and save the drink for last."
  :ice_cream  => "Start low in a corner. The scoop is small, so you may have to wait before you plant it."
  :bow_tie    => "Begin at the very edge of a wing, just off its middle row. Tie the knot last."
  :palm       => "A drip holds growth back for one turn. Start level with either end of the bend in the trunk."
  :tulip      => "One corner is walled in by drips, so it needs a head start. The smallest petal comes at the last moment."
  :rocket     => "The hull has drips to cross, so start there, high up on the right. The fins come later."
  :fish       => "Start near the top of the head, and work back to the tail."
  :lighthouse => "Her neck is round: a patch that leaves one side comes back on the other. Start in the cliff, below the tower."
  :note       => "Two patches have to race up her neck side by side, and one of them round the back. But first, the top left corner."
  :boot       => "Start with the sky above the toe. The top of the boot can wait."
  :flamingo   => "The first dot goes in front of the bird's chest, and has a long way to climb. The last goes between the legs."
}

// What the keeper says when he's fooled.
pub table remark(sign: Sign) -> Str {
  :lollipop   => "Hmph. Nothing here but signs."
  :cocktail   => "Now that's what I call a tall drink."
  :ice_cream  => "Funny. That gelato smells of hay."
  :bow_tie    => "Who'd have the neck for that?"
  :palm       => "She'd love that tree. Pity she's missing it."
  :tulip      => "They do grow them long-stemmed these days."
  :rocket     => "Four landing legs. Very sensible."
  :fish       => "Something's fishy. Ah. It's the fish."
  :lighthouse => "I bet I could spot her from up there."
  :note       => "That's the highest note I ever saw."
  :boot       => "Not my first rodeo. Nothing gets past me."
  :flamingo   => "Long neck, knobbly knees… Yep. Flamingo."
}

// What he says when he isn't.
pub table outcry(sign: Sign) -> Str {
  :lollipop   => "Hang on. Lollipops don't have knees!"
  :cocktail   => "Waiter! There's a giraffe in my drink!"
  :ice_cream  => "Freeze! That's no gelato!"
  :bow_tie    => "A clip-on! I knew it!"
  :palm       => "That tree just blinked!"
  :tulip      => "Nice try, petal."
  :rocket     => "You're grounded, young lady."
  :fish       => "Aha! Catch of the day!"
  :lighthouse => "We're forty miles from the sea!"
  :note       => "That note's a bit flat."
  :boot       => "Whoa there, partner!"
  :flamingo   => "That's three legs too many!"
}

pub const finale = "That was his last hat. Full at last, she strolls home, and is fast asleep when he squelches in at dawn."

pub const shop_tip = "Grow a sign of your own, from up to eight dots. Wherever their patches meet, the seams become its tubes."

pub const made_tip = "This sign was grown in the shop, so it can be grown again. Each space needs one dot. A broad tube lights where two patches meet head on."
pub const made_remark = "That's new. I do like a homemade sign."
pub const made_outcry = "Homemade? Home-grown, more like!"
