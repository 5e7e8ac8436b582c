// Finds the stretches of a sequence where the gains outweigh the losses.

pub module
