// What's said at each sign.
import ./sign { Sign }

pub table tip(sign: Sign) -> Str {
  :lollipop   => "The keeper is coming! Plant a dot on each side of the pink tube, so that their patches meet right on it. The later dot has less time to grow, so it goes one cell closer, in the same row."
  :cocktail   => "Three spaces, three dots. Start at the far left or right, and save the drink for last."
  :ice_cream  => "Start low in a corner. The scoop is small, so you may have to wait before you plant it."
  :bow_tie    => "Begin at the very edge of a wing, just off its middle row. Tie the knot last."
  :palm       => "A drip holds growth back for one turn. Start level with either end of the bend in the trunk."
  :tulip      => "One corner is walled in by drips, so it needs a head start. The smallest petal comes at the last moment."
  :rocket     => "The hull has drips to cross, so start there, high up on the right. The fins come later."
  :fish       => "Start near the top of the head, and work back to the tail."
  :lighthouse => "Her neck is round: a patch that leaves one side comes back on the other. Start in the cliff, below the tower."
  :note       => "Two patches have to race up her neck side by side, and one of them round the back. But first, the far top corner."
  :boot       => "Start with the sky above the toe. The top of the boot can wait."
  :flamingo   => "The first dot goes in front of her chest, and has a long way to climb. The last goes between the legs."
}
