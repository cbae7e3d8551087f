// What the search's tests share.
import ../model/project { Project }
import ../model/site { Site }
import ../search/catalog { Catalog }

// A catalog with the routes of all of the project's trucks.
pub fn catalog_for(project: Project) -> Catalog {
  var catalog = Catalog(Site(project))
  for truck in project.trucks { catalog.add_truck(truck) }
  catalog
}
