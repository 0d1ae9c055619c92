# checkpoints

A trie of step sequences that keeps saved states at the points where they spare the most rework,
within a size budget, and says where to resume.
