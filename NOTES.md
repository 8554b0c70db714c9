# Notes

## Open questions
- Is an old thing, used for a new feature, "a repeated comparison"? Taken as no: a comparison is
  a feature and a thing together, however it's worded.
- Can one compliment carry several qualities over? Taken as no: several may fit the feature, and
  she settles on one.

## Rules that must always hold
1. She only reads into a compliment a quality that the thing really has in her vocabulary.
2. She always says which quality she took.
3. A repeated comparison earns nothing.
4. She complains of contradiction only when two compliments gave the same feature opposite qualities.
5. She sings only when her self-portrait is glorious enough.
6. Whatever her insecurities, she can be made to sing.
