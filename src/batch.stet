// Shares out the measuring of several images among the cores, and puts their maps together.
import ./draft { Draft }
import ./scan { Cells }
import ./weave { Survey, Tile }

// `image` is a position in the list of surveys.
pub data Job { image: Size, tile: Tile }

pub spec fn Job.is_in(self, surveys: [Survey]) -> Bool {
  @image < surveys.size and surveys[@image].has(@tile)
}

// Tiles overlap, so the first images are cut into few, and only the last into one for each core.
pub fn jobs(surveys: [Survey], cores: Size) -> List<Job> {
  require 1 <= cores <= 256

  claim every job in result { job.is_in(surveys) }

  var jobs = List<Job>(), cells_left = surveys.sum(survey => survey.cell_count())
  for image, survey in surveys {
    shares = min((2 * cores * survey.cell_count()).ceil_div(cells_left), cores)
    for tile in survey.tiles(shares) { jobs.push(Job { image, tile }) }
    cells_left -= survey.cell_count()
  }

  jobs
}

// An image only has maps here from its first finished tile until its last.
pub type Batch { unfinished: Map<Size, Unfinished> = Map() }

data Unfinished { maps: Draft, cells_left: Int }

pub fn Batch.new() -> Batch { Batch {} }

// Adds a job's cells, and returns the image's maps if those were their last.
pub fn Batch.add(edit self, survey: Survey, job: Job, cells: Cells) -> Draft? {
  edit image = @unfinished.get_or_insert_by(job.image, () => {
    Unfinished { maps: survey.blank_draft(), cells_left: survey.cell_count() }
  })

  image.maps.paste(job.tile, cells)
  image.cells_left -= job.tile.columns * job.tile.rows
  if image.cells_left > 0 { return none }
  whole = try @unfinished.swap_remove(job.image)
  take whole.maps
}
