-- This is a migration, so never edit it. If the formula in rules/gauging or rules/correction
-- changes, replace the function in a new step, and the stored totals with it.
create function check_totals() returns trigger language plpgsql set jit = off as $$
declare
  is_right boolean;
begin
  -- Temperatures are in hundredths of a degree, and factors in hundred-thousandths.
  with supplied as materialized (
    select array_agg((celsius * 100)::bigint order by celsius) as temperatures,
      array_agg((factor * 100000)::bigint order by celsius) as factors
    from correction_table, jsonb_to_recordset(entries) as entry (celsius numeric, factor numeric)
    where correction_table.id = new.table_id
  ), reading as materialized (
    select side, sign, residue_liters, liters - free_water_liters - residue_liters as liquid,
      1 - water_percent * 0.01 as dry_part, (celsius * 100)::bigint as temperature
    from port_call,
      (values ('ship'), ('shore')) as sides (side),
      jsonb_array_elements(survey -> side) as tank,
      (values ('before', -1), ('after', 1)) as moments (moment, sign),
      jsonb_to_record(tank -> moment) as fields (liters bigint, free_water_liters bigint,
        residue_liters bigint, celsius numeric, water_percent numeric)
    where voyage_id = new.id and survey ->> 'kind' = 'loading'
  ), placed as (
    select *, temperature - temperatures[colder] as above,
      temperatures[colder + 1] - temperatures[colder] as span
    from supplied, reading, width_bucket(temperature, temperatures) as colder
  ), interpolated as (
    -- The factor is null outside the table.
    select *, case when above = 0 then factors[colder] else
      (2 * (factors[colder] * (span - above) + factors[colder + 1] * above) + span) / (2 * span)
      end as factor
    from placed
  ), net as (
    select side, sign * (residue_liters + round(liquid * factor * 0.00001 * dry_part)) as gain
    from interpolated
  )
  select count(gain) = count(*)
    and sum(gain) filter (where side = 'ship') = new.ship_loaded_liters
    and -sum(gain) filter (where side = 'shore') = new.shore_loaded_liters
  into is_right from net;

  -- With this code, the server reports it as it does a rule from db_rules.
  if is_right is not true then
    raise 'a closed voyage''s totals have to be those of its surveys'
      using errcode = '23R01', constraint = 'totals_match_surveys';
  end if;

  return null;
end $$;

create constraint trigger totals_match_surveys
after insert or update of is_closed, ship_loaded_liters, shore_loaded_liters on voyage
initially deferred for each row when (new.is_closed) execute function check_totals()
