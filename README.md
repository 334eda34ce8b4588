# readytasks
A package that follows a dependency graph as work finishes, and says what may start next. SPEC.md
describes it, and NOTES.md has its rules.
