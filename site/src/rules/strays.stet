// Melted lead that lies high enough to print near a stretch, and is no part of a letter.
