/* A class: its tables, and their comparison. */

.players {
  display: grid; grid-template-columns: repeat(auto-fill, minmax(9rem, 1fr)); gap: .35rem .75rem;
  margin: 0; padding: .35rem 0; list-style: none;
}
.players li { margin: 0; line-height: 1.2; overflow-wrap: anywhere }
.players small { display: block; margin: 0 }
.class-tables td:has(.players) { width: 100% }
