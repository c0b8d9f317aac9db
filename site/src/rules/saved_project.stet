// How a project is written to the browser's storage or a file, and read back.
part of project

// A project as it's saved, where it may be edited by hand.
pub data SavedProject {
  catalog: Catalog,
  wanted: Preferences = Preferences {},
  kept: List<KeptLine>? = none,
  currency: Currency = :usd,
  is_example: Bool = false,
}

pub SavedProject is Json

pub Project is StandIn {
  fn stand_in(self) -> SavedProject {
    SavedProject {
      catalog: @catalog,
      wanted: @wanted,
      kept: if @kept.is_empty() { none } else { some(@kept) },
      currency: @currency,
      is_example: @is_example,
    }
  }

  // A pin whose item or shop is unknown is dropped, as it would be if she had removed that.
  fn from_stand_in(take saved: SavedProject) -> Project? {
    saved.wanted.pins.retain((item, shop) => can_pin(saved.catalog, item, shop))
    SavedProject { catalog, wanted, kept, currency, is_example } = take saved
    if not catalog.items.all(item => fits_placed(item, catalog.placed)) { return none }
    Project { catalog, wanted, kept: kept else [], currency, is_example }
  }
}

pub proof fn project_reads_back(project: Project) {
  claim Project.from_stand_in(project.stand_in()) == project
}
