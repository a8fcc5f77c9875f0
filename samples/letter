Dear Ann,

The jars cost 2 * 3 pounds* [sic], which is *far* too much.

* Lids not included.
