// A puzzle with its title and story, whether it's from the book, a file, the inventor or a dare.
import ./rules { Puzzle }

pub data Page { title: Text, story: Text?, puzzle: Puzzle }
