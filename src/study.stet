// A study, as it's stored.
import ./design { Design }
import ./features { Name }

pub data Study { title: Name, design: Design }
