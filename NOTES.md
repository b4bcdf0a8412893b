# Notes

## Open questions about the spec
- **Is the wind heard in grass that an ember has jumped over?** That grass isn't ash yet, but the
  wind "can be heard only while it is winning". That rule comes first, so it isn't heard.
- **How does a listener call a race that ends on salt,** where nothing can sound? Every course gets a
  stand of chee grass just past the finish line, which only the winner enters.
- **Who wins a dead heat?** The fire, since the gust finds that stalk already alight.

## Rules that must always hold
1. I never hear the wind while the fire is ahead, and I do hear it when it leads through grass.
2. Each stalk burns once, and burnt ground stays silent.
3. Every sound comes from a stalk. Where nothing grows, I hear nothing.
4. With my eyes closed I can call the winner, and the printed result agrees.
5. The same land and seed always give me the same race.
6. The sound never clips.
