// How much of a rug has been tied.
import ./runs { Side }

// `woven` rows are finished. In the next, the left weaver has the first `split` knots.
pub data Progress { woven: Size, split: Size, finished: Side? }
