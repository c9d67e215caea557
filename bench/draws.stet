// Numbers that look random, and that are easy to draw again in another language.
pub type Draws { pub state: Int = 1 }

pub fn Draws.next(edit self) -> Int {
  @state = @state * 48_271 % 2_147_483_647
  @state
}
