// What a class's reports add up to, on the teacher's page and on a shared class's alike.
import ../rules/roll { Pupil }
import ./believers { Believers }
import ./counts { HabitCounts, PileCounts }
import ./pupil_table { PupilTable }

pub view Findings(pupils: List<Pupil>, has_names: Bool, edit sort: Text) {
  live reports = pupils.map(pupil => pupil.report)

  <Believers reports={@reports}/>
  <PileCounts reports={@reports}/>
  <HabitCounts reports={@reports}/>
  <PupilTable pupils={pupils} has_names={has_names} sort={edit @sort}/>
}
