stet 55 sha384:26ddffcae810c9e652173bd82c143449b901fbec22662ef3d37be99e9c436ea6b13803723d2f2c6d0cbd96cded67af8a

// All that this program may access. If its code needs more, stet check says what to add.
limits src/main.stet
  may run nothing

  // A cold test reads true, so a screen could work the score out from it before the end.
  only src/blank, src/game may use src/shape.score

  // Or it could finish a copy of the game, and read the score from that. src/finishing needs this
  // only for a proof.
  only src/view, src/finishing may use src/game.Game.outcome
