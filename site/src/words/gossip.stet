// What visitors say.
import ../rules/themes { Theme }
import ../rules/years { Decade }

// Eight of these, one from each decade, read as a life.
pub fn sentence(theme: Theme, decade: Decade) -> Str { sentences(theme)[decade] }

fn sentences(theme: Theme) -> [Str; 8] {
  match theme {
    :fame => [
      "She was famous before she lost her milk teeth.",
      "In the twenties she was the toast of Europe.",
      "All through the thirties her name was in lights.",
      "In the forties they queued round the block for her.",
      "By the fifties she was a legend.",
      "In the sixties everyone wanted her photograph.",
      "The seventies heaped her with honours.",
      "She died to a standing ovation.",
    ]
    :love => [
      "She was a cherished child.",
      "In the twenties she lost her heart.",
      "The thirties were one long love affair.",
      "In the forties she gave up everything for love.",
      "In the fifties somebody adored her.",
      "She spent the sixties hand in hand.",
      "At seventy she was in love like a girl.",
      "She died in someone's arms.",
    ]
    :exile => [
      "She was driven from home as a child.",
      "In the twenties she lost her country.",
      "The thirties chased her across borders.",
      "In the forties she fled with one bag.",
      "The fifties washed her up abroad.",
      "In the sixties she was a foreigner everywhere.",
      "At seventy she could not go home.",
      "She was buried in foreign ground.",
    ]
    :want => [
      "She was born with nothing.",
      "She starved through the twenties.",
      "In the thirties the money ran out.",
      "In the forties she sold what she had.",
      "The fifties found her scrubbing floors.",
      "In the sixties she counted every coin.",
      "At seventy she couldn't pay for the gas.",
      "She died without a penny.",
    ]
    :hurt => [
      "She was a sickly child.",
      "In the twenties an injury stopped her short.",
      "In the thirties her body broke.",
      "She spent the forties in hospitals.",
      "In the fifties every step hurt.",
      "The sixties were all surgeons.",
      "At seventy she could barely stand.",
      "The end was long and painful.",
    ]
    :solitude => [
      "She was a lonely little girl.",
      "She hid from the roaring twenties.",
      "In the thirties she shut her door.",
      "Nobody saw her in the forties.",
      "In the fifties the curtains stayed drawn.",
      "The sixties went by without her.",
      "At seventy she spoke to no one.",
      "She died quite alone.",
    ]
    :teaching => [
      "Even as a child she drilled the others.",
      "In the twenties she took her first pupils.",
      "She gave the thirties to other people's daughters.",
      "In the forties she never missed a class.",
      "In the fifties her school was her life.",
      "In the sixties she trained a generation.",
      "At seventy she was correcting knees.",
      "She taught until the day she died.",
    ]
    :defiance => [
      "She was trouble from the cradle.",
      "In the twenties she outraged everyone.",
      "In the thirties she took on the government.",
      "In the forties she joined the resistance.",
      "In the fifties the police kept a file on her.",
      "The sixties found her on the barricades.",
      "At seventy she was getting arrested.",
      "She went down fighting.",
    ]
  }
}
