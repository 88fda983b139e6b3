// The farm's records, and the edits that can be made to them.
import json { Json }
import server/store
import ./units { Area, Cover, Name, Regrowth, RestDays }

// What the manager enters about a paddock.
pub data Paddock is Json {
  name: Name,
  area_ha: Area,
  cover_kg_per_ha: Cover,
  regrowth_kg_per_ha: Regrowth,
  min_rest_days: RestDays,
  residual_kg_per_ha: Cover,
}

pub type Farm { pub paddocks: store.Table<Text, Paddock> = store.Table() }
pub Farm is store.Tables
