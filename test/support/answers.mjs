// The keys that line up a winning slide, from the 6 o'clock that a puzzle opens with. E moves a gate
// on, and A and D aim 5° left and right. Then S slides, and F skips ahead.

// This is 7 o'clock, 15° left.
export const firstPassKeys = "e" + "a".repeat(3);

// This is 7 o'clock, 50° right, for 1 March 2027.
export const firstOfMarchKeys = "e" + "d".repeat(10);
