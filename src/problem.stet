// Something that the user has to put right, in words that say what and where.
pub data Problem { message: Text }
