// Yellow is left out, since it's kept for the indispensable guests and the chain.
const hues = [355, 200, 150, 295, 45, 250, 125, 325, 175, 20, 225, 270]

pub fn hue_of(circle: Size) -> Int { hues[circle % hues.size] }
