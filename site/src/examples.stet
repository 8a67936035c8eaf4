// The collection that a first visit starts with. The works and their owners are invented.
import ./collection { Collection, Work }

const harbor = """
  The artist, Paris, 1908; sold c. 1914 to (Galerie Morel, Paris); Dr. Hugo Lindauer [1869–1941],
  Frankfurt, by 1931, until at least 1935. (Kunsthandel Brandt, Lucerne, by 1940, until 1944);
  purchased 1942 by Clara Oberlin, Basel, until at least 1950; by descent to her son, Peter Oberlin;
  purchased 1974 by Aldgate Bank, London, to the present.
  """

const quinces = """
  Possibly Lord Harcastle, Kent, late 19th century. (Sale, Mallory’s, London, 14 May 1926, lot 61);
  Rosa Feldstein, Vienna; confiscated 1938 by the Gestapo, Vienna. Private collection, Salzburg,
  1941–45; recovered by Allied forces; restituted 1948 to the heirs of Rosa Feldstein, New York, until
  at least 1961. (Whitlock & Co., New York, by the late 1970s); purchased 1984 by the present owner.
  """

const cellist = """
  Commissioned 1922 by Mr. and Mrs. J. R. Ashby, St. Ives; by inheritance to their daughter, Nora
  Ashby, 1947; (Fenwick Gallery, London, 1968–69); Aldgate Bank, London, to the present.
  """

pub const starting_collection = Collection {
  works: [
    example("harbor", "Harbor at Dusk", harbor),
    example("quinces", "Still Life with Quinces", quinces),
    example("cellist", "Portrait of a Cellist", cellist),
  ],
  last_opened: "harbor",
}

fn example(id: Str, title: Str, lines: Str) -> Work {
  Work { id, title: "{title} (example)", paragraph: lines.replace("\n", " ") }
}
