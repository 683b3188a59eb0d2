# vnclash

Finds filenames that would collide or run too long on another computer, and proposes the fewest safe
renames, keeping Vietnamese accents intact.
