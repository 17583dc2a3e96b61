# wellsurvey

Decodes water point surveys that field monitors pack into text messages. SPEC.md has the brief.
