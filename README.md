# Menus that share ingredients

Arranges a meal kit company's recipes into weekly menus that use up perishable cases.
