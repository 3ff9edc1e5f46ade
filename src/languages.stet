// Renaming a language for the whole plan.
