// The invented websites: their pages, links, redirects and required pauses.
import random { Rng }

// A length of time, or a reading of somebody's clock.
pub type Millis = Int

pub type Count = Int where it >= 1

// An address. Sites and paths are numbered from 0, and path 0 is a site's home page.
pub data Url { site: Int, path: Int }

pub type Content = page(links: List<Url>) | redirect(to: Url) | missing

// How a request ends, as the crawler sees it.
pub type Answer = content(Content) | busy(retry_after: Millis) | timed_out

pub data Site { pause: Millis, contents: List<Content> }
pub data Web { sites: List<Site> }

const pauses: List<Millis> = [250, 500, 1000, 1500, 2000, 3000]

const site_words: List<Text> = [
  "docs", "shop", "blog", "help", "jobs", "news", "wiki", "labs", "maps", "press",
]

const path_words: List<Text> = [
  "about", "guide", "team", "prices", "story", "events", "faq", "report", "gallery",
]

pub fn home(site: Int) -> Url { Url { site, path: 0 } }

pub fn site_name(site: Int) -> Text {
  word = site_words[site % site_words.size]
  lap = site / site_words.size
  if lap == 0 { "{word}.example" } else { "{word}{lap + 1}.example" }
}

pub fn Url.path_name(self) -> Text {
  if @path == 0 { return "/" }
  "/{path_words[(@site + @path) % path_words.size]}-{@path}"
}

pub fn Url.name(self) -> Text { site_name(@site) + @path_name() }

// The addresses that a crawler learns of from this content.
pub fn Content.leads_to(self) -> List<Url> {
  match self {
    :page(links) => links
    :redirect(to) => [to]
    :missing => []
  }
}

pub fn Web.content(self, url: Url) -> read Content { @sites[url.site].contents[url.path] }

// Invents sites with `page_count` pages each, all of which can be reached from the home pages.
// Redirects and dead addresses come on top of those, and may form chains and loops.
pub fn invent(site_count: Count, page_count: Count, edit rng: Rng) -> Web {
  var web = Web { sites: [] }
  for _ in 0..site_count {
    pause = pauses[rng.below(pauses.size)]
    web.sites.push(Site { pause, contents: List.filled(page_count, Content.page([])) })
  }

  for site in 0..site_count {
    for path in 1..page_count { web.connect(Url { site, path }, edit rng) }
  }

  for site in 0..site_count {
    for path in 0..page_count { web.add_stray_links(Url { site, path }, edit rng) }
  }

  web
}

// Links to `page` from one with a lower path. If that's on another site, the crawl may only find
// `page` by passing the link on.
fn Web.connect(edit self, page: Url, edit rng: Rng) {
  parent = Url { site: @nearby_site(page.site, edit rng), path: rng.below(page.path) }
  var target = page
  while rng.chance(0.15) {
    target = @add(@nearby_site(page.site, edit rng), :redirect(target))
  }

  @link(parent, target)
}

fn Web.add_stray_links(edit self, page: Url, edit rng: Rng) {
  for _ in 0..rng.below(4) {
    site = @nearby_site(page.site, edit rng)
    known = Url { site, path: rng.below(@sites[site].contents.size) }
    target = match rng.below(40) {
      0 => @add_loop(site, page.site)
      1..=2 => @add(site, :missing)
      3..=6 => @add(page.site, :redirect(known))
      else => known
    }

    @link(page, target)
  }
}

// Adds two redirects that lead to each other, and returns one of them.
fn Web.add_loop(edit self, site: Int, other_site: Int) -> Url {
  first = @add(site, :missing)
  second = @add(other_site, :redirect(first))
  @sites[site].contents[first.path] = :redirect(second)
  first
}

fn Web.nearby_site(self, site: Int, edit rng: Rng) -> Int {
  if rng.chance(0.25) { rng.below(@sites.size) } else { site }
}

fn Web.add(edit self, site: Int, take content: Content) -> Url {
  @sites[site].contents.push(content)
  Url { site, path: @sites[site].contents.size - 1 }
}

fn Web.link(edit self, page: Url, target: Url) {
  :page(links) = edit @sites[page.site].contents[page.path] else panic("only pages have links")
  links.push(target)
}
